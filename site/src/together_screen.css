.planned { min-width: 0; overflow-wrap: anywhere }
.planned p { margin: 0 }
