# parrot
Ternary neural networks that run straight from read-only memory, five weights to a byte.
