// The logs that the command is tried on.

pub const cloud_after_a_transit: [u8] = embed "../../test/logs/cloud_after_a_transit.txt"
pub const cloud_in_magnitudes: [u8] = embed "../../test/logs/cloud_in_magnitudes.txt"

pub const deep_planet_in_sparse_nights: [u8] =
  embed "../../test/logs/deep_planet_in_sparse_nights.txt"

pub const deep_planet_seen_twice: [u8] = embed "../../test/logs/deep_planet_seen_twice.txt"
pub const every_slip: [u8] = embed "../../test/logs/every_slip.txt"
pub const like_flares: [u8] = embed "../../test/logs/like_flares.txt"
pub const measured_uncertainties: [u8] = embed "../../test/logs/measured_uncertainties.txt"
pub const mistyped_uncertainty: [u8] = embed "../../test/logs/mistyped_uncertainty.txt"
pub const nights_with_airmass: [u8] = embed "../../test/logs/nights_with_airmass.txt"
pub const no_planet: [u8] = embed "../../test/logs/no_planet.txt"
pub const planet_and_like_clouds: [u8] = embed "../../test/logs/planet_and_like_clouds.txt"
pub const planet_behind_like_clouds: [u8] = embed "../../test/logs/planet_behind_like_clouds.txt"
pub const planet_in_magnitudes: [u8] = embed "../../test/logs/planet_in_magnitudes.txt"
pub const planet_in_uneven_nights: [u8] = embed "../../test/logs/planet_in_uneven_nights.txt"
pub const planet_with_airmass: [u8] = embed "../../test/logs/planet_with_airmass.txt"
pub const six_transits: [u8] = embed "../../test/logs/six_transits.txt"
pub const transits_at_dusk: [u8] = embed "../../test/logs/transits_at_dusk.txt"
pub const two_planets: [u8] = embed "../../test/logs/two_planets.txt"
pub const two_transits: [u8] = embed "../../test/logs/two_transits.txt"
pub const uneven_nights: [u8] = embed "../../test/logs/uneven_nights.txt"

// A reading every 90 minutes for 8 days. Every second day, two in a row are 10% fainter.
pub fn even_log(normal: Str, faint: Str) -> Text {
  List
    .filled_by(128, i => "{100.0 + F64(i) / 16.0} {if i % 32 is 5 | 6 { faint } else { normal }}\n")
    .join("")
}

pub const thin_cloud = [0.97916, 0.98132, 0.98029, 0.97985, 0.97901, 0.97841, 0.98094, 0.97905]

pub const thick_cloud = [0.78333, 0.78506, 0.78423, 0.78388, 0.78321, 0.78273, 0.78475, 0.78324]

pub fn cloud_of(fluxes: [F64]) -> Text {
  List.filled_by(8, i => "{(117.66 + 0.008 * F64(i)).to_fixed(4)} {fluxes[i]}\n").join("")
}
