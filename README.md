# transits

Searches a star's brightness log for the small, repeating dips of a transiting planet.
