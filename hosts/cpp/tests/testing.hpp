// Defines tests, which main.cpp runs.
#pragma once

#include <string>

// TEST(name) { ... } defines a test and adds it to those that run, so there's no list to keep.
#define TEST(name)                                                            \
  static void name();                                                         \
  [[maybe_unused]] static const bool name##_is_added = add_test(#name, name); \
  static void name()

#define EXPECT(condition) ((condition) ? void() : fail_at(__FILE__, __LINE__, #condition))

bool add_test(const char *name, void (*body)());

// Each of these names the test that's running, says why it failed, and ends the program.
[[noreturn]] void fail(const std::string &why);
[[noreturn]] void fail_at(const char *file, int line, const char *condition);
