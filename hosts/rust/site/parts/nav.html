<nav><esi:include src="cart.html"/> <esi:include src="/index.html">Home</esi:include></nav>