// Runs every TEST in the files that it's linked with, and stops at the first failure.
#include <atomic>
#include <cstdio>
#include <cstdlib>
#include <exception>
#include <utility>
#include <vector>

#include "testing.hpp"

namespace {

// Tests are added before main starts, maybe before this file's own globals exist.
auto &tests() {
  static std::vector<std::pair<const char *, void (*)()>> all;
  return all;
}

std::atomic<const char *> running = "main";

}  // namespace

bool add_test(const char *name, void (*body)()) {
  tests().emplace_back(name, body);
  return true;
}

void fail(const std::string &why) {
  std::fprintf(stderr, "%s failed: %s\n", running.load(), why.c_str());
  std::_Exit(1);
}

void fail_at(const char *file, int line, const char *condition) {
  fail(std::string(file) + ":" + std::to_string(line) + ": " + condition);
}

int main() {
  if (tests().empty()) fail("there are no tests");
  for (const auto &[name, body] : tests()) {
    running = name;
    try {
      body();
    } catch (const std::exception &error) {
      fail(std::string("it threw ") + error.what());
    }
  }
  std::printf("%zu C++ tests passed.\n", tests().size());
}
