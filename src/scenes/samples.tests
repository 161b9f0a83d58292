// The matrices that scenes on several subjects save.
import json

// Returns a matrix whose only job is on this platform.
pub fn only(platform: Str) -> Text {
  `{"axes":[{"name":"platform","values":[{"name":"PLATFORM"}]}]}`.replace("PLATFORM", platform)
}

// Returns a matrix in which linux always runs, and windows has this filter.
pub fn windows_if(filter: List<Text>) -> Text {
  `{"axes":[{"name":"os","values":[{"name":"linux"},{"name":"windows","filter":FILTER}]}]}`.replace(
    "FILTER",
    json.encode(filter),
  )
}

pub const example = `
  {"axes": [
    {"name": "platform", "values": [
      {"name": "windows", "filter": ["src/win/**", "src/shared/**"]},
      {"name": "linux"}]},
    {"name": "compiler", "values": [
      {"name": "new"},
      {"name": "old", "filter": ["src/**"]}]}]}
  `

// Returns `example` with these exclusions.
pub fn excluding(exclusions: Str) -> Text {
  example.replace(`{"axes"`, "\{\"exclusions\":{exclusions},\"axes\"")
}

pub const grouped = `
  {"groups": [
    {"name": "code", "filter": ["**"], "ignore": ["docs/**", "**/*.md"]},
    {"name": "shared", "filter": ["src/shared/**"], "ignore": ["**/*.md"]},
    {"name": "win", "filter": ["src/win/**"], "groups": ["shared"], "ignore": ["**/*_posix.c"]}],
   "axes": [{"name": "job", "values": [
    {"name": "lint"},
    {"name": "linux", "filter": ["docs/examples/**"], "groups": ["code"]},
    {"name": "windows", "groups": ["win"]},
    {"name": "mac", "groups": ["shared"], "ignore": ["src/shared/gpu/**"]},
    {"name": "site", "filter": ["docs/**"], "ignore": ["docs/drafts/**"]}]}],
   "exclusions": []}
  `
