// How the C++ tests take times.
#pragma once

#include <cstdio>
#include <ctime>

// It starts when it's made. It reads the processor's time, which doesn't count waiting on a busy machine.
class Stopwatch {
 public:
  double seconds() const { return double(std::clock() - started_) / CLOCKS_PER_SEC; }
  void print(const char *title) const { std::printf("%s: %.1f s\n", title, seconds()); }

 private:
  std::clock_t started_ = std::clock();
};
