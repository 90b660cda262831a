# Vendor date change coordinator

A TCP server that moves a wedding's date with its venue, caterer and band together. SPEC.md says
what it has to do, and NOTES.md has the rules.
