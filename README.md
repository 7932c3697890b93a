# Interview Quota Gate

A survey relay that screens volunteers who call in, and connects them to interviewers only while
their groups still need responses. SPEC.md has the brief.
