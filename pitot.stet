// Simulates the air lines and pressure sensors behind airspeed, altitude and climb rate.
