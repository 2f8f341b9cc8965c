// A tracker that lies on the ground measures no wind, though its fix goes on wandering.
