# telltale
A collection that gives every record a brief description that singles it out from the rest, and
keeps those descriptions valid and steady as records come and go.
