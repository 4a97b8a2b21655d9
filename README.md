# Resistance Sweep Untangler
`untangle rows LOG` prints a cryostat log as CSV, with the omitted columns filled in. legacy/cryolog.py describes the format.
