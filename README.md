# Speech Through Fewer Channels
A channel vocoder for listening experiments, as a library that C programs call. SPEC.md says what
it's for, and NOTES.md has its rules.
