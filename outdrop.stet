// Flies winged delivery drones out to clinics, drops their parcels, and brings them home to one
// recovery station.
