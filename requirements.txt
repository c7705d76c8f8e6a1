# The glue needs only Python's standard library.
# files: src/reading
