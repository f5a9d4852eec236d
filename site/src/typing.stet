// A number that's being typed in a field, and hasn't been entered yet.
