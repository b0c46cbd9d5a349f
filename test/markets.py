"""Changes the demo's markets so that their trucks or loads are close together."""


def all_vans(trucks, loads):
    return [[{**each, "trailer": "van"} for each in group] for group in (trucks, loads)]


def gathered(group, places):
    """Each truck or load moves to the place of one of the first few."""
    return [{**each, "lat": group[n % places]["lat"], "lon": group[n % places]["lon"]} for n, each in enumerate(group)]


def squeezed(group, lat, lon, times=1):
    """They fit in 40 by 30 miles around this point, or that many times less."""
    return [
        {**each, "lat": lat + (each["lat"] - 40.5) / 12 / times, "lon": lon + (each["lon"] + 89) / 20 / times}
        for each in group
    ]


def in_two_towns(trucks, loads):
    return squeezed(trucks, 41.9, -87.9), squeezed(loads, 39.8, -86.2)
