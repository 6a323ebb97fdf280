# paintline

Simulates a truck painting yard that works as a bucket brigade. See SPEC.md.
