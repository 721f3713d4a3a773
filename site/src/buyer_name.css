.whose { margin: 0; overflow-wrap: anywhere }
