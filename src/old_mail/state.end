
3293974118 43753 44 3 16476
