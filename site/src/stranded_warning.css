.stranded p { margin: 0 }
.stranded ul { margin: 0.25rem 0 0; overflow-wrap: anywhere }
