.edit-buttons { display: inline-flex; }
.edit-buttons button { margin: 0; }
