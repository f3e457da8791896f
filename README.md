# unset-paths

Finds the variables in Python functions that may be used before they have a value.
