# freebits
A memory that squeezes each 64-byte line to make room for error correction. SPEC.md describes it.
