# search.py needs only the standard library.
