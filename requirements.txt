# The old module needs nothing but the standard library.
# files: legacy/van_stock.py
