# One Spoken Rename

Carries a dictated list of renames through a mixed-language project.
