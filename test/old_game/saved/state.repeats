╣йИ╛є06h0f%дП╦)з7╫Не√@╪Ukx├╚┌Ц,Ш