.charges { overflow-wrap: anywhere }
