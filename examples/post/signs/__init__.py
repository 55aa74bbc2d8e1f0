"""The signs that the post shows."""
