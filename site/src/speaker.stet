// Plays the drum through the browser's Web Audio.
import browser
import ./bounce { Bounce, full_height }
import ./stroke { Hand, Spot, zone_of }
import ./timbre

// Hits are made for spots this far apart, in this many versions, so that a roll doesn't sound like
// a machine.
const spot_step = 15
const versions = 3

pub port Speaker {
  // Plays every landing of a stroke. They're timed in advance, as a buzz is too quick for frames.
  strike(hand: Hand, spot: Spot, path: List<Bounce>)

  // Calls off all but the first `landed` of that hand's landings.
  catch_stick(hand: Hand, landed: Size)
  start_clicks(clicks_in_bar: Int, tempo: Int)
  stop_clicks()

  // Plays just so many bars, whose first click is heard after `delay`.
  start_drill_clicks(bars: Int, clicks_in_bar: Int, tempo: Int, delay: Duration)
  stop_drill_clicks()
}

pub data WebAudio {}

pub WebAudio is Speaker {
  fn strike(self, hand: Hand, spot: Spot, path: List<Bounce>) { schedule(hand, spot, path) }
  fn catch_stick(self, hand: Hand, landed: Size) { call_off(hand, landed) }

  fn start_clicks(self, clicks_in_bar: Int, tempo: Int) {
    loop_clicks(timbre.clicks(clicks_in_bar, tempo))
  }

  fn stop_clicks(self) { end_clicks() }

  fn start_drill_clicks(self, bars: Int, clicks_in_bar: Int, tempo: Int, delay: Duration) {
    due = window.performance.now() + F64(delay.ms())
    bar = timbre.clicks(clicks_in_bar, tempo)
    var samples = List<F32>()
    for _ in 0..bars { samples.extend(bar) }
    play_on_time(samples, due)
  }

  fn stop_drill_clicks(self) { end_drill_clicks() }
}

data Output { context: AudioContext, mix: GainNode }

// A browser allows sound only after a key or a click, so this is made for the first stroke.
var output: Output? = none
var hits = Map<(Spot, Int), AudioBuffer>()
var landings_played = 0
var scheduled = Map<Hand, List<AudioBufferSourceNode>>()
var clicking: AudioBufferSourceNode? = none
var drill_clicks: AudioBufferSourceNode? = none

fn open() -> Output? {
  if @output is none and window.supports("AudioContext") { @output = connect(AudioContext()) }
  opened = try @output
  if opened.context.state != :running { resume(opened.context) }
  opened
}

action resume(context: AudioContext) {
  overlap if running

  // If the browser refuses, the next stroke asks again.
  await context.resume() catch _ {}
}

// The mix gets a little of the room's echo, and then has its peaks rounded off so that it can't
// clip.
fn connect(context: AudioContext) -> Output {
  limiter = WaveShaperNode(context, curve: List.filled_by(257, i => (F64(i - 128) / 64.0).tanh()))
  mix = GainNode(context, gain: 0.5)
  echo = GainNode(context, gain: 0.25)
  room =
    ConvolverNode(context, buffer: buffer_of([timbre.room(1), timbre.room(2)], context.sample_rate))
  mix.connect(limiter)
  mix.connect(room)
  room.connect(echo)
  echo.connect(limiter)
  limiter.connect(context.destination)
  Output { context, mix }
}

fn buffer_of(channels: [List<F32>], rate: F64 = F64(timbre.sample_rate)) -> AudioBuffer {
  buffer =
    AudioBuffer(length: channels[0].size, number_of_channels: channels.size, sample_rate: rate)
  for i, samples in channels { buffer.copy_to_channel(samples, i) }
  buffer
}

fn next_hit(spot: Spot) -> AudioBuffer {
  @landings_played += 1
  nearby: Spot = if zone_of(spot) == :rim { 100 } else { spot - spot % spot_step }
  version = @landings_played % versions
  if @hits.get((nearby, version)) is some(made) { return made }
  buffer = buffer_of([timbre.hit(nearby, version)])
  @hits[(nearby, version)] = buffer
  buffer
}

fn schedule(hand: Hand, spot: Spot, path: [Bounce]) {
  Output { context, mix } = open() else return
  side = StereoPannerNode(context, pan: if hand == :left { -0.2 } else { 0.2 })
  side.connect(mix)
  sources = path.map(landing => voice(context, next_hit(spot), landing, side))

  // Making a new hit takes time, so the clock is read afterward.
  start = context.current_time
  for i, source in sources { source.start(start + F64(path[i].at) / 1000.0) }
  @scheduled[hand] = sources
}

// A softer landing is duller as well as quieter.
fn voice(
  context: AudioContext,
  hit: AudioBuffer,
  landing: Bounce,
  to: AudioNode,
) -> AudioBufferSourceNode {
  force = F64(landing.fell_from) / F64(full_height)
  source = AudioBufferSourceNode(context, buffer: hit, detune: Random.below(41) - 20)
  tone = BiquadFilterNode(context, type: :lowpass, frequency: 6000.0 + 9000.0 * force)
  volume = GainNode(context, gain: force.pow(0.75))
  source.connect(tone)
  tone.connect(volume)
  volume.connect(to)
  source
}

fn call_off(hand: Hand, landed: Size) {
  // A phone allows sound only once a finger has lifted.
  _ = open()
  sources = @scheduled.swap_remove(hand) else return
  for i, source in sources {
    if i >= landed { source.stop() }
  }
}

// A bar that loops on the audio thread keeps exact time, however busy the page is.
fn loop_clicks(bar: List<F32>) {
  Output { context, mix } = open() else return
  source = AudioBufferSourceNode(context, buffer: buffer_of([bar]), loop_value: true)
  source.connect(mix)
  source.start()
  @clicking = source
}

fn end_clicks() {
  if @clicking.take() is some(source) { source.stop() }
}

// A drill is marked by the page's clock, so its clicks have to leave the speaker by that clock too,
// however long the device takes to wake or to pass a sound on.
action play_on_time(samples: List<F32>, due: F64) {
  restart if running

  Output { context, mix } = open() else return
  source = AudioBufferSourceNode(context, buffer: buffer_of([samples]))
  source.connect(mix)
  loop {
    if audio_time(context, due) is some(time) {
      // If it's already too late for the first clicks, the rest still come on time.
      start = max(time, context.current_time)
      source.start(start, start - time)
      @drill_clicks = source
      return
    }

    await sleep(20ms)
  }
}

fn end_drill_clicks() {
  play_on_time.stop()
  if @drill_clicks.take() is some(source) { source.stop() }
}

// When to play a sound for it to be heard at a time on the page's clock. That's unknown until the
// device has begun to play.
fn audio_time(context: AudioContext, heard_at: F64) -> F64? {
  stamp = context.get_output_timestamp()
  (audio, page) = (try stamp.context_time, try stamp.performance_time)
  if context.state != :running or audio <= 0.0 { return none }
  audio + (heard_at - page) / 1000.0
}
