# Studio cameras and their cables

A library that rehearses wheeled camera moves with trailing cables, for a planner written in C++.
