# The Python here uses only the standard library.
# files: src/python_side
