<svg xmlns="http://www.w3.org/2000/svg" viewBox="-16 -16 32 32" fill="#3f6b52"><circle r="7" fill="#d3b87c"/><circle cy="-12" r="4"/><circle cx="10.4" cy="-6" r="4"/><circle cx="10.4" cy="6" r="4"/><circle cy="12" r="4"/><circle cx="-10.4" cy="6" r="4"/><circle cx="-10.4" cy="-6" r="4"/></svg>
