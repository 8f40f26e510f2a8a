# upholstery
A package that draws a chair once, and then redraws it in any cloth. SPEC.md describes it, and NOTES.md has its rules.
