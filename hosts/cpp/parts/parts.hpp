// Compiling a sheet and using one are two jobs, which test/parts.sh gives to different parts of a
// program. Each is in a file of its own, since what a part's C++ calls decides how it's linked.
#pragma once

#include <dlfcn.h>

#include "../expect.hpp"
#include "style_resolver.hpp"

// The size of a block that allocator.cpp refuses.
constexpr std::size_t too_large = 1 << 20;

struct Compiling {
  style::Sheet (*compile)(std::string_view source);
};

struct Using {
  style::Style (*resolve)(const style::Sheet &sheet, const style::Path &path);
  std::string (*explain)(const style::Sheet &sheet, const style::Path &path, std::string_view property);
};

// These are weak, so that their addresses are null in a program that leaves a job to its plugin.
extern "C" __attribute__((weak, visibility("default"))) const Compiling compiling_job;
extern "C" __attribute__((weak, visibility("default"))) const Using using_job;

// Returns a job that's in the program or its toolkit, or else loads it from the plugin.
template <class Job> static Job find_job(const Job *linked, const char *name) {
  if (linked) return *linked;
  void *plugin = dlopen("./plugin.so", RTLD_NOW);
  EXPECT(plugin && dlsym(plugin, name));
  return *static_cast<const Job *>(dlsym(plugin, name));
}

struct Jobs : Compiling, Using {
  Jobs() : Compiling(find_job(&compiling_job, "compiling_job")), Using(find_job(&using_job, "using_job")) {}
};
