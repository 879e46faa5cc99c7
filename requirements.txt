# files: legacy/diary.py
