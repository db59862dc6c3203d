# The Python here uses only the standard library.
# files: src/lookout.py
