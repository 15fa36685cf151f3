{
  "title": "Mill Lane, Area A",
  "band_percent": 20,
  "items": [
    {
      "code": "P1", "description": "Pits to 0.5 m deep",
      "kind": "pit", "depth_up_to": 0.5, "m3_per_unit": 0.4,
      "unit": "each", "quantity": 5, "price": {"rate": 85, "labor": 60, "fixed": 25}
    },
    {
      "code": "P2", "description": "Pits 0.5 to 1.2 m deep",
      "kind": "pit", "deeper_than": 0.5, "depth_up_to": 1.2, "m3_per_unit": 2,
      "unit": "each", "quantity": 2, "price": {"rate": 300, "labor": 240, "fixed": 60}
    },
    {
      "code": "D1", "description": "Ditches",
      "kind": "ditch", "depth_up_to": 1.2, "m3_per_unit": 0.7,
      "unit": "m", "quantity": 40, "price": {"rate": 50, "labor": 40, "fixed": 10}
    },
    {
      "code": "L1", "description": "Occupation layers",
      "kind": "layer", "depth_up_to": 0.3, "m3_per_unit": 0.2,
      "unit": "m2", "quantity": 60, "price": {"rate": 12, "labor": 10, "fixed": 2}
    }
  ],
  "finds": [
    {
      "code": "M1", "material": "pottery", "pieces": 800, "kg": 14, "kg_per_box": 6,
      "cleaning": {"rate": 22, "labor": 18, "fixed": 4},
      "reporting": {"rate": 1.1, "labor": 0.8, "fixed": 0.3},
      "storage": {"rate": 95, "labor": 70, "fixed": 25}
    },
    {
      "code": "M2", "material": "animal bone", "pieces": 400, "kg": 8, "kg_per_box": 5,
      "cleaning": {"rate": 16, "labor": 14, "fixed": 2},
      "reporting": {"rate": 0.9, "labor": 0.65, "fixed": 0.25},
      "storage": {"rate": 95, "labor": 70, "fixed": 25}
    }
  ],
  "comparable": {
    "groups": [["pit", "posthole", "well"], ["ditch", "gully"], ["pottery", "tile"]],
    "max_size_ratio": 3
  }
}
