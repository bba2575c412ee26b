{
  "housing": {
    "width": 200.000,
    "height": 150.000
  },
  "input_rpm": 1000.000,
  "shafts": [
    {
      "name": "A",
      "center": {
        "x": 60.000,
        "y": 80.000
      },
      "diameter": 12.000,
      "role": "input",
      "is_stub": false,
      "gears": [
        {
          "plane": 1,
          "teeth": 18,
          "tooth_size": 2.000
        },
        {
          "plane": 2,
          "teeth": 24,
          "tooth_size": 2.000
        },
        {
          "plane": 3,
          "teeth": 31,
          "tooth_size": 2.000
        },
        {
          "plane": 4,
          "teeth": 16,
          "tooth_size": 2.000
        }
      ]
    },
    {
      "name": "B",
      "center": {
        "x": 132.000,
        "y": 80.000
      },
      "diameter": 12.000,
      "role": "output",
      "is_stub": false,
      "gears": [
        {
          "plane": 1,
          "teeth": 54,
          "tooth_size": 2.000,
          "clutch": {
            "engaged_in": [
              "1st"
            ]
          }
        },
        {
          "plane": 2,
          "teeth": 48,
          "tooth_size": 2.000,
          "clutch": {
            "engaged_in": [
              "2nd"
            ]
          }
        },
        {
          "plane": 3,
          "teeth": 41,
          "tooth_size": 2.000,
          "clutch": {
            "engaged_in": [
              "3rd"
            ]
          }
        },
        {
          "plane": 4,
          "teeth": 48,
          "tooth_size": 2.000,
          "clutch": {
            "engaged_in": [
              "Reverse"
            ]
          }
        }
      ]
    },
    {
      "name": "C",
      "center": {
        "x": 72.889,
        "y": 113.614
      },
      "diameter": 12.000,
      "is_stub": true,
      "gears": [
        {
          "plane": 4,
          "teeth": 20,
          "tooth_size": 2.000
        }
      ]
    }
  ],
  "settings": [
    {
      "name": "1st",
      "wanted_ratio": 3.000
    },
    {
      "name": "2nd",
      "wanted_ratio": 2.000
    },
    {
      "name": "3rd",
      "wanted_ratio": 1.300
    },
    {
      "name": "Reverse",
      "wanted_ratio": 3.200
    },
    {
      "name": "Neutral"
    }
  ]
}
