{
  "zones": [
    {
      "name": "center",
      "shape": {
        "kind": "polygon",
        "corners": [
          {
            "x": 15.000000,
            "y": 15.000000
          },
          {
            "x": 35.000000,
            "y": 15.000000
          },
          {
            "x": 35.000000,
            "y": 35.000000
          },
          {
            "x": 15.000000,
            "y": 35.000000
          }
        ]
      }
    },
    {
      "name": "toy",
      "shape": {
        "kind": "ring",
        "center": {
          "x": 35.000000,
          "y": 15.000000
        },
        "rim": {
          "x": 38.000000,
          "y": 15.000000
        },
        "other_rim": {
          "x": 42.000000,
          "y": 15.000000
        }
      }
    },
    {
      "name": "NW",
      "shape": {
        "kind": "polygon",
        "corners": [
          {
            "x": 0.000000,
            "y": 0.000000
          },
          {
            "x": 10.000000,
            "y": 0.000000
          },
          {
            "x": 10.000000,
            "y": 10.000000
          },
          {
            "x": 0.000000,
            "y": 10.000000
          }
        ]
      }
    },
    {
      "name": "NE",
      "shape": {
        "kind": "polygon",
        "corners": [
          {
            "x": 40.000000,
            "y": 0.000000
          },
          {
            "x": 50.000000,
            "y": 0.000000
          },
          {
            "x": 50.000000,
            "y": 10.000000
          },
          {
            "x": 40.000000,
            "y": 10.000000
          }
        ]
      }
    },
    {
      "name": "SW",
      "shape": {
        "kind": "polygon",
        "corners": [
          {
            "x": 0.000000,
            "y": 40.000000
          },
          {
            "x": 10.000000,
            "y": 40.000000
          },
          {
            "x": 10.000000,
            "y": 50.000000
          },
          {
            "x": 0.000000,
            "y": 50.000000
          }
        ]
      }
    },
    {
      "name": "SE",
      "shape": {
        "kind": "polygon",
        "corners": [
          {
            "x": 40.000000,
            "y": 40.000000
          },
          {
            "x": 50.000000,
            "y": 40.000000
          },
          {
            "x": 50.000000,
            "y": 50.000000
          },
          {
            "x": 40.000000,
            "y": 50.000000
          }
        ]
      }
    }
  ],
  "rules": {
    "min_samples": 5,
    "max_gap": 1.000
  },
  "landmarks": {
    "first": {
      "x": 0.000000,
      "y": 0.000000
    },
    "second": {
      "x": 50.000000,
      "y": 50.000000
    }
  },
  "recordings": {
    "1b6f9afa57a57da4da73a773cb699e190aecb467b916feae90c19814141eca1e": {
      "file": "mouse1.csv",
      "fit": {
        "drawing": {
          "first": {
            "x": 0.000000,
            "y": 0.000000
          },
          "second": {
            "x": 1.000000,
            "y": 0.000000
          }
        },
        "recording": {
          "first": {
            "x": 0.000000,
            "y": 0.000000
          },
          "second": {
            "x": 1.000000,
            "y": 0.000000
          }
        }
      }
    },
    "49bfea3b654b4c0b50e149eb931862752ae3bde5761db21d4f55323faad727aa": {
      "file": "mouse2.csv",
      "fit": {
        "drawing": {
          "first": {
            "x": 0.000000,
            "y": 0.000000
          },
          "second": {
            "x": 1.000000,
            "y": 0.000000
          }
        },
        "recording": {
          "first": {
            "x": 0.000000,
            "y": 0.000000
          },
          "second": {
            "x": 1.000000,
            "y": 0.000000
          }
        }
      }
    }
  }
}
