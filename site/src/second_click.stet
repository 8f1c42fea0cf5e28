// Ignores the second half of a double click on a button that has moved or gone.
