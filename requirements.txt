# The reader needs nothing outside Python's standard library.
# files: src/reader src/checker
