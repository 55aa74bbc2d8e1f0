# Notes

## Open questions about the spec
- **Can a public function's parameters be shortened if this script never passes them by keyword?** Another script or the post's firmware might, so they keep their spelling.
- **Are docstrings comments?** A script can read them, so they stay.
- **Does each script have its own global names on the post?** We assume so. A literal that several functions share gets a global name such as `_a`, so two scripts that run in one namespace could overwrite each other's.

## Rules that must always hold
1. A shrunk script does what the original did.
2. No shortened name captures another.
3. Public names, and parameters that are passed by keyword, keep their spelling.
4. A function that inspects its own variables is left alone.
5. The output is never longer in bytes than the input, and the savings in the report add up to the difference.
6. A literal is named only where that saves bytes.
7. My original scripts are never overwritten.
