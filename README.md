# Haggle

A bargaining relay that connects one seller to several private buyers, over lines of text on TCP.
