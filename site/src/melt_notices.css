.void { overflow-wrap: anywhere }
