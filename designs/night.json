{
  "tile": {"width": 240, "height": 180, "repeat": "straight"},
  "clearance": 5,
  "background": "#1d2a47",
  "motifs": [
    {
      "name": "moon", "quantity": 5, "color": "#f3e3b3",
      "rotations": [-40, -20, 0, 20, 40],
      "points": [
        [12.9,15.3], [9.1,17.8], [4.8,19.4], [0.3,20], [-4.2,19.6], [-8.5,18.1], [-12.3,15.8],
        [-15.5,12.6], [-18,8.8], [-19.5,4.5], [-20,0], [-19.5,-4.5], [-18,-8.8], [-15.5,-12.6],
        [-12.3,-15.8], [-8.5,-18.1], [-4.2,-19.6], [0.3,-20], [4.8,-19.4], [9.1,-17.8],
        [12.9,-15.3], [9,-15.8], [4.9,-15.3], [1.1,-13.7], [-2.2,-11.2], [-4.7,-7.9], [-6.3,-4.1],
        [-6.8,0], [-6.3,4.1], [-4.7,7.9], [-2.2,11.2], [1.1,13.7], [4.9,15.3], [9,15.8]
      ]
    },
    {
      "name": "star", "quantity": 12, "color": "#e9b44c",
      "rotations": [0, 24, 48],
      "points": [
        [0,-11.4], [2.7,-3.7], [10.8,-3.5], [4.4,1.4], [6.7,9.2], [0,4.6], [-6.7,9.2], [-4.4,1.4],
        [-10.8,-3.5], [-2.7,-3.7]
      ]
    },
    {
      "name": "spark", "quantity": 20, "color": "#9fc2dd",
      "rotations": [0, 45],
      "points": [
        [0,-7], [1.4,-1.4], [7,0], [1.4,1.4], [0,7], [-1.4,1.4], [-7,0], [-1.4,-1.4]
      ]
    }
  ]
}
