# files: legacy/cryolog.py
