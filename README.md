# blockdonation

Tracks a carrier's telephone numbers, and works out which thousand-blocks it may return to the pool.
