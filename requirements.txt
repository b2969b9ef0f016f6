# files: legacy/fieldbook.py
