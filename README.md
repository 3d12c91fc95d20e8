# Haircut Picture Path

Lays out a child's salon visit as a winding picture path. SPEC.md has the brief.
