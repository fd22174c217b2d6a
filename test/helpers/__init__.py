"""What the tests share. Each file directly in test/ is a test, and none imports another."""
