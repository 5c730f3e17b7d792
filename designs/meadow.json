{
  "tile": {"width": 320, "height": 320, "repeat": "half-drop"},
  "clearance": 4,
  "background": "#fbf6ec",
  "motifs": [
    {
      "name": "blossom", "quantity": 7, "color": "#d1593f",
      "rotations": [0, 18, 36, 54],
      "points": [
        [0,-28], [2.9,-27.5], [5.6,-26.1], [7.7,-23.8], [9.2,-20.7], [9.5,-16.5], [6.5,-8.9],
        [12.8,-14.2], [16.8,-15.1], [20.3,-14.7], [23.1,-13.4], [25.3,-11.3], [26.6,-8.7],
        [27.1,-5.8], [26.6,-2.8], [25,0], [22.5,2.4], [18.7,4], [10.5,3.4], [17.4,7.8], [19.6,11.3],
        [20.3,14.7], [19.8,17.9], [18.5,20.6], [16.5,22.7], [13.8,24], [10.9,24.4], [7.7,23.8],
        [4.7,22.1], [2,19], [0,11], [-2,19], [-4.7,22.1], [-7.7,23.8], [-10.9,24.4], [-13.8,24],
        [-16.5,22.7], [-18.5,20.6], [-19.8,17.9], [-20.3,14.7], [-19.6,11.3], [-17.4,7.8],
        [-10.5,3.4], [-18.7,4], [-22.5,2.4], [-25,0], [-26.6,-2.8], [-27.1,-5.8], [-26.6,-8.7],
        [-25.3,-11.3], [-23.1,-13.4], [-20.3,-14.7], [-16.8,-15.1], [-12.8,-14.2], [-6.5,-8.9],
        [-9.5,-16.5], [-9.2,-20.7], [-7.7,-23.8], [-5.6,-26.1], [-2.9,-27.5]
      ]
    },
    {
      "name": "sprig", "quantity": 11, "color": "#4c7059",
      "rotations": [0, 30, 60, 90, 120, 150, 180, 210, 240, 270, 300, 330],
      "points": [
        [5.7,30], [3.1,19], [9.2,18.6], [14,14.3], [16.5,8.2], [9.6,8.6], [5,11.3], [3.3,16.7],
        [1.2,4.9], [7,4.2], [12,-0.1], [14.9,-6.1], [8.4,-5.4], [3.7,-2.6], [1.6,2.7], [1.2,-8.2],
        [6.1,-9], [10.6,-12.8], [13.5,-17.9], [7.9,-17.1], [3.8,-14.6], [1.7,-10.1], [1.8,-14],
        [5.5,-20], [6.4,-26], [5.4,-32], [0.8,-26], [-1.3,-20], [0.2,-14], [-0.6,-10.1],
        [-1.6,-14.6], [-4.8,-17.1], [-10.1,-17.9], [-8.9,-12.8], [-5.3,-9], [-0.4,-8.2], [-1.6,2.7],
        [-3.7,-2.6], [-8.1,-5.4], [-14.6,-6.1], [-12,-0.1], [-6.8,4.2], [-1,4.9], [-0.4,16.7],
        [-3.6,11.3], [-8.9,8.6], [-15.8,8.2], [-11.8,14.3], [-5.5,18.6], [0.7,19], [3.7,30]
      ]
    },
    {
      "name": "leaf", "quantity": 16, "color": "#9db28a",
      "rotations": [0, 30, 60, 90, 120, 150, 180, 210, 240, 270, 300, 330],
      "points": [
        [-2.6,-17], [0.3,-13.4], [3.6,-9.8], [6.4,-6.1], [8.2,-2.5], [8.4,1.1], [6.7,4.8],
        [3.3,8.4], [-0.6,12], [-2.2,18], [-3.6,18], [-2,12], [-4.6,8.4], [-7.1,4.8], [-8.4,1.1],
        [-8.3,-2.5], [-7.1,-6.1], [-5.3,-9.8], [-3.6,-13.4]
      ]
    },
    {
      "name": "daisy", "quantity": 14, "color": "#e3ad45",
      "rotations": [0, 15, 30],
      "points": [
        [0,-13], [1.6,-12.2], [2.7,-9.9], [1.9,-4.6], [5.1,-8.9], [7.5,-9.8], [9.2,-9.2],
        [9.8,-7.5], [8.9,-5.1], [4.6,-1.9], [9.9,-2.7], [12.2,-1.6], [13,0], [12.2,1.6], [9.9,2.7],
        [4.6,1.9], [8.9,5.1], [9.8,7.5], [9.2,9.2], [7.5,9.8], [5.1,8.9], [1.9,4.6], [2.7,9.9],
        [1.6,12.2], [0,13], [-1.6,12.2], [-2.7,9.9], [-1.9,4.6], [-5.1,8.9], [-7.5,9.8], [-9.2,9.2],
        [-9.8,7.5], [-8.9,5.1], [-4.6,1.9], [-9.9,2.7], [-12.2,1.6], [-13,0], [-12.2,-1.6],
        [-9.9,-2.7], [-4.6,-1.9], [-8.9,-5.1], [-9.8,-7.5], [-9.2,-9.2], [-7.5,-9.8], [-5.1,-8.9],
        [-1.9,-4.6], [-2.7,-9.9], [-1.6,-12.2]
      ]
    },
    {
      "name": "berry", "quantity": 22, "color": "#35506e",
      "rotations": [0],
      "points": [
        [0,-4.2], [1.8,-3.8], [3.3,-2.6], [4.1,-0.9], [4.1,0.9], [3.3,2.6], [1.8,3.8], [0,4.2],
        [-1.8,3.8], [-3.3,2.6], [-4.1,0.9], [-4.1,-0.9], [-3.3,-2.6], [-1.8,-3.8]
      ]
    }
  ]
}
