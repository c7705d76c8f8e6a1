"""The parts of outline.py."""
