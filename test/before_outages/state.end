
447907247 14447 23 2 8670
