# perfecthash
A package that builds minimal perfect hashes in parallel, as SPEC.md describes.
