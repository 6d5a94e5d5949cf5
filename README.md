# pfair
A proportionate-fair scheduler, which gives recurring tasks exact fractional rates across several
workers. SPEC.md says what it's for, and NOTES.md has its rules.
