# carets

A Stet package for editing multiline text at many carets at once. SPEC.md says what it's for.
