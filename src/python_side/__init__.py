"""The parts of python.py. They're in a package, so that they can't be taken for a pricing file's own modules."""
