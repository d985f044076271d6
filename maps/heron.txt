# The Heron River, from its source to the sea. The water runs the way that the arrow points.
Loon Lake > Beaver Dam, 7.5 km, portage 120 m
Beaver Dam > Three Pines, 11 km, rapid 1
Three Pines > The Forks, 9.2 km, rapid 2
The Forks > Old Mill, 12 km, portage 650 m
Old Mill > Miller's Ferry, 8.4 km
Miller's Ferry > Delta Head, 14 km
Delta Head > Harbor, 6 km
Delta Head > Salt Marsh, 4.5 km

# Otter Creek
Otter Pond > Cedar Bend, 6.3 km
Cedar Bend > Slate Ledge, 8 km, rapid 3, portage 300 m
Slate Ledge > The Forks, 5.5 km, rapid 2

# Thunder Brook
High Tarn > Gorge Foot, 19 km, rapid 4
Gorge Foot > Old Mill, 13 km, rapid 2

Loon Lake, camp
Beaver Dam, camp
Three Pines, camp
The Forks, camp
Miller's Ferry, camp
Delta Head, camp
Cedar Bend, camp
