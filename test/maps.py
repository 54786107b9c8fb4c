"""Makes random regions for the scripts in this folder."""

BANDS = ["polar", "subarctic", "temperate", "mediterranean", "arid", "tropical"]


def make_regions(rng, places, max_elevation):
    """Puts a region with random terrain at each (x, y). Their names are all five characters wide."""
    return [
        {
            "name": f"R{i:04}",
            "x": x,
            "y": y,
            "elevation": rng.randint(0, max_elevation),
            "coast": rng.random(),
            "band": rng.choice(BANDS),
        }
        for i, (x, y) in enumerate(places)
    ]
