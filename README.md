# Flash Sale Date Book

An HTTP service that books marketplace sellers into featured sales. SPEC.md says what it's for.
