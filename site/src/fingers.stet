// What a finger presses.
