.row-buttons { display: inline-flex; }
.row-buttons button { margin: 0; }
